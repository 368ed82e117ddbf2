# Reviews

Bugs 1, 3, 7 and 8 have since been fixed, and so has the lost `Track #2.mp3`. The other bugs are still open.

## 9 January 2027, of commit 1b24754

I drove the built page in Chromium, and read its downloads. I tried odd addresses, times, quotes and dates, one inventory inside another, edits after choices, double clicks, two tabs, large inventories, and README.md's limits, apart from the embeds that paste back differently and a choice that meets another. I also checked 812 merges of 116 random pairs of crawls against a model of my own, through choices, verdicts, dates, the switch, undo and reloads. None kept a late capture, lost an address or had a wrong mark of "mixed".

### Bugs, worst first

The settings are the defaults unless others are given.

1. **Adding a line to an inventory can silently drop every choice on the site.** A is

       http://club.org/a.html,2004-03-01,900,aa
       http://club.org/b.html,2004-03-01,900,b1
       http://img.club.org/1.gif,2004-03-01,90,g1

   and B is

       http://club.org/a.html,2006-03-01,950,spam
       http://img.club.org/2.gif,2004-03-01,90,g2
       http://img.club.org/3.gif,2004-03-01,90,g3

   Keep `aa` by hand at `/a.html`, and leave a hole at `/b.html`. Then add `http://img.club.org/4.gif,2004-03-01,90,g4` to B.
   - **Right:** `aa` is kept and `b.html` is a hole. Both copies are still listed where they were, and README.md says that a choice lapses when its copy leaves its inventory.
   - **Seen:** the heading changes to `img.club.org`, and the download has `spam` and `b1`. There's no doubt, and no word of choices set aside. Giving `club.org` as the home doesn't bring them back.

2. **A time of day in its own column can be read as midnight, and a mixed page goes unmarked.** The limit is 1 hour, B is `/a.pdf,2004-03-01,9,cc`, and A is

       address,date,time,size,fingerprint,embeds
       /a.html,2004-03-01,083000,900,aa,b.gif
       /b.gif,2004-03-01,213000,90,bb,

   - **Right:** `/a.html` is mixed, as it is with `08:30` and `21:30`, or else the lines are reported as unreadable. Its pieces are 13 hours apart, and README.md allows the two columns.
   - **Seen:** both are downloaded as `2004-03-01T00:00:00Z`, with no mark and no warning. So are `08.30` and `21.30`. So are `500` and `93000` beside the date `20040301`, which is how a spreadsheet saves `000500` and `093000`.

3. **A large site with a shared stylesheet takes over a minute for each decision.** A is dated 2004-03-01 and B 2005-06-01. Each has its own version of `/s.css`, which embeds `i0.gif` to `i29.gif`, and has those 30 pictures. Each also has its own versions of `/p0.html` to `/p23999.html`, which embed `s.css`. But A lacks the pages whose number divides by 5, and B those that leave 1. That's 19,231 lines a side.
   - **Right:** a second or two, as README.md says for 24,000 lines. With no pages missing, changing the limit takes 1.4 s.
   - **Seen:** the page freezes for 70 s on loading, and for 87 s on changing the limit to 31 days. With 12,000 pages the change takes 12 s, and with 6,000 it takes 2 s. With 6,000 pages and 200 pictures, which is 5,001 lines a side, it takes 20 s, where README.md says a quarter of a second.

4. **A CDX line that's added under a row of headings is neither kept nor a hole.** B is `http://club.org/a.html,2004-03-01,900,aa`, and A is

       address,time,size,fingerprint,embeds
       http://club.org/a.html,2004-03-01,900,aa,
       org,club)/b.html 20040302120000 http://club.org/b.html text/html 200 BB 900

   - **Right:** `b.html` is kept, as it is without the headings, or is a hole. SPEC.md asks that of every address, and README.md of a line that can't be read.
   - **Seen:** line 3 is reported as unreadable, but the summary has "0 of 1 address" as holes, and `b.html` is in neither download. It's the same with a ` CDX N b a m s k S` line before it.

5. **The page's own download is misread when it's joined to the end of another inventory.** Merge `/z.pdf,2004-03-01,9,z`, as B, with

       address,time,size,fingerprint,marks,embeds
       /a.html,2009-03-01,900,pk,suspect,

   and download merged.csv. Now A is the line `/b.gif,2004-03-01,90,b` followed by that file, byte for byte as `cat` would join them, and B is `/a.html,2004-03-01,900,aa`.
   - **Right:** `aa` is kept and there are no holes, as when the file's byte-order mark is removed. A line that's marked "suspect" never displaces a good copy.
   - **Seen:** the file's row of headings is reported as unreadable. `pk` is kept, with no doubt and no mark of "suspect", and `/suspect`, `/A`, `/B`, `/1` and `/2` are holes.

6. **A picture named `www.gif` in a listing of a folder is taken for a host.** A has `www.gif,2001-03-01,9,g`, and B has `/a.html,2004-03-02,900,bb,www.gif`.
   - **Right:** it's kept at `/www.gif`, as `logo.gif` is kept at `/logo.gif`.
   - **Seen:** it's downloaded as `http://gif/`, and counted as a page.

### For the owner to decide

I saw each of these. README.md allows them, but each could hurt a volunteer.

**A real file is lost or passed over.**
- A folder's listing of `Track #1.mp3` and `Track #2.mp3` gives one address, `/Track%20`, since the rest is taken for a fragment. One file is kept, and the other is in neither download, with no doubt raised.
- An address has a real copy of 900 bytes, a later empty one, and spam of 40,000 bytes. After the spam is marked as an error page, the real copy is still a suspect for being so much smaller, and the empty one is proposed. There's a doubt.
- The title "Пежо 404" makes an error page, and so a hole with no doubt. "Peugeot 404" only makes a suspect.
- A hole that was left at a folder listing's `a.html` takes the other crawl's `/ann/a.html` with it once the home is given.

**An error page is kept.**
- Under the heading `http_code`, or another that the page doesn't know, a 404 counts as a success and displaces a good copy. Nothing says that a column was ignored.
- The same happens, with odd holes as the only sign, to a 404 under a second row of headings behind `#`, and to the unquoted title `Sorry, page not found` before a column of embeds.
- A parking page that's captured once before the date, and at three addresses after it, displaces the real page with no mark or doubt.
- A parking page that's recognized at two other addresses is still proposed at `/`, if it's later and the real front page is also at `/home.html`. It's marked as a suspect, and there's a doubt.
- A hole that was left where both crawls have a copy lapses without notice if A's line is removed, and B's rejected copy is kept.

**A mixed page goes unmarked, or a hole is hidden.**
- A line that's cut short after its fingerprint, under a heading of `embeds`, is taken to embed nothing. Its page is neither mixed nor unchecked.
- A page isn't marked if its pieces are named only on an identical copy's unreadable line, or if it's a CDX line at `/a.do`.
- A page is "incomplete", but not "mixed", if its far-off piece is written as `"b.gif,counter"`, is on `bücher.example`, or is a mirror's `/logo.gif`.
- In a folder's listing, `logo.gif` at the top hides the missing `docs/logo.gif`.

**The list of holes is longer than it need be.**
- It has the new owner's late pages and their embeds, and two holes for one `../ad.gif` on a mirrored page.
- If the only capture of `my photo.jpg` is late, its page is said to need `/my` and `/photo.jpg`, and no page to need the real hole.

## 9 January 2027, a second review, of commit b07d805

I drove the built page in Chromium, and looked where the first review didn't. I tried verdicts through changes of the home, CDX revisits, odd names in a folder's listing, the search's proposals, pasting back, a choice that meets another, full storage, a held key, files that aren't UTF-8, and other large shapes, up to 200,000 lines. The code is the same, so bugs 1 to 6 are still open.

I also checked 294 random pairs of crawls with two mirrors against a model of my own, and pasted each back. None lost an address, kept an error page or had a wrong mark of "mixed", but six showed bug 11. A choice held through a reload at each of 852 oddly spelled addresses.

### Bugs, worst first

The settings are the defaults unless others are given.

7. **Giving the home moves a verdict to another page, and an error page displaces the real front page.** This host answered missing addresses with its own front page. A is `http://geo.example/ann/,2004-03-01,8000,aa`, and B is

       http://geo.example/,2006-03-01,9000,ff
       http://geo.example/ann/,2006-03-01,9000,ff
       http://geo.example/ann/a.html,2006-03-01,9000,ff

   In Error pages, press "It's real" in the row for `/`. Then give `geo.example/ann/` as the home.
   - **Right:** `aa` is still kept at `/ann/`, and `ff` at `/`. README.md says that a verdict on the front page holds for it alone, and that all verdicts hold when the places change.
   - **Seen:** `ff` is kept at `/ann/`, with no mark or doubt, and Error pages says "You marked it as real content" of that address. `/` is a hole, as "Only error pages". It's the same after a reload.
   - A verdict can also just lapse. Let B be only `http://geo.example/`, titled "Under construction", mark that as an error page, and give the same home. It's kept again, as a suspect.

8. **A parking page displaces a real stylesheet if the Wayback Machine saw it twice.** A is `http://club.org/style.css,2004-03-01,1800,aa`, and B is

       org,club)/style.css 20060401120000 http://club.org/style.css text/html 200 PK 1500
       org,club)/style.css 20060501120000 http://club.org/style.css warc/revisit - PK 560

   - **Right:** `aa` is kept, as it is without B's second line, which only records the same content again. README.md says that a web page served as a stylesheet never displaces a good copy.
   - **Seen:** `PK` is downloaded, with no doubt and no mark of "suspect", while Error pages lists that fingerprint as a suspect at that address.
   - An identical copy in an inventory with no column of types does the same. So does an unmarked copy, in a third crawl, of a line that a pasted merge marks "suspect".

9. **A file whose name begins with `CDX ` vanishes.** B is `/a.pdf,2004-03-01,9,z`, and A is this listing of a folder:

       CDX 490.html,2004-03-01,900,aa,x.gif
       a.pdf,2004-03-01,9,z

   - **Right:** the page is kept and `x.gif` is a hole, as with `CDP 490.html`. SPEC.md asks that of every address, and README.md has only `#` begin a comment.
   - **Seen:** neither is in either download, no line is reported as unreadable, and the summary has "0 of 1 address" as holes. It's the same under a row of headings.

10. **A listed file with a colon in its name leaves the site, and its page isn't marked as mixed.** A saved wiki has many such names. A is `Talk:Main.html,2004-03-01,900,aa,logo.gif`, and B is `/logo.gif,2006-03-01,90,gg`.
    - **Right:** it's kept at `/Talk:Main.html` and is mixed, as it is when it's written `./Talk:Main.html`. Its picture is two years later.
    - **Seen:** it's downloaded as `talk:Main.html`, marked only "incomplete", and `talk:logo.gif` is a hole. Giving a home doesn't help, and it doesn't match the other crawl's `/Talk:Main.html`.

11. **An older copy is kept to fit a page that doesn't use it.** A is

        /a.html,2004-03-01,900,a1
        /x.gif,2004-03-01,90,x1

    and B is

        /a.html,2005-03-01,900,a2,x.gif
        /x.gif,2006-03-01,90,x2

    - **Right:** with `a1` kept, no page embeds `x.gif`. Either copy would do, and the setting asks for the later, `x2`.
    - **Seen:** `a1` and `x1` are kept, and `x1` is said to be kept as "Fits the rest of its pages". Pressing "Keep this, as proposed" at `/a.html` then changes the picture to `x2`, with no word of it.

Bug 2 has two more inputs. Both are read as midnight: a `date` of `2004-03-01` before a `timestamp` of `20040301213000`, and a `date` of `2004-03-01 00:00:00` before a `time` of `21:30:00`.

### For the owner to decide

I saw each of these, and none is in the first review's list.

**A real file is lost or passed over, with no doubt raised.**
- With the earlier copy preferred, a real page of 2004 whose picture is two months later loses to spam of 2009 that embeds nothing, as "Fits the rest of its pages". In the same way, a mixed page of 2005 loses to an unchecked CDX copy of 2001, though the later is preferred.
- One page at `/About.html`, `/about.html` and `/ABOUT.HTML`, as a server that ignores capitals gives it, makes three holes. So does a spacer at `/s.gif` that two counters also serve, at `/count.cgi` and at an address with no ending.
- If a crawler follows a redirect, and lists `/old.html` with status 301 and the fingerprint of `/new.html`, both are holes.
- A wiki's page about a picture, such as `/wiki/Image:Map.jpg`, is a hole if its type is given.
- Keep a folder listing's `a.html` by hand, leave a hole at the other crawl's `/ann/a.html` as its duplicate, and give the home. The hole wins, and no choice is said to be set aside. Clearing the home brings the copy back.

**An error page is kept.**
- The same content at `/view.php?p=1` and `/view.php?p=2` displaces a real copy with no mark or doubt, though at `/1.html` and `/2.html` it's a suspect. At more such queries it's only a suspect, and is kept wherever there's no other copy. README.md doesn't say that they count as one place.
- A CDX revisit has no status, so if the line of the 404 that it repeats isn't pasted, it displaces a good copy. A kept revisit is downloaded with the size of its record, and the type `warc/revisit`.
- With `OK` under `status` and 404 under `http_status`, the line counts as a success.

**Pasting a merge back loses something.**
- The download doesn't record "It's real". In another browser, a page titled "Fixing error 404" that was called real is a hole again.
- It has no error pages, so a 404 that was recognized in the first merge is kept, unmarked, from a third crawl that gives no status.
- The hole `/d;v/x.gif` comes back as two others, `/d` and `/d;v/v/x.gif`.

**Other things.**
- In a listing with a folder for each host, `club.org/a.html` embeds `../img.club.org/b.gif`, which is listed as `img.club.org/b.gif`. That gives a false hole, and the page is "incomplete" but not "mixed". A folder named `my.pics` is taken for a host, and can name the site.
- A forecast can say that keeping a picture would mend a page, without saying that it does so by replacing the page's own copy.
- One page that embeds 5,000 pictures, with each in both crawls and the page only in the earlier, takes over 4 s for a change of the limit, where README.md says a quarter of a second. With 20,000 it takes 78 s.
- `/новости.html` is shown only in escapes, and searching Side by side for `новости` finds nothing.
