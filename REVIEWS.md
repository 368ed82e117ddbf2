# Reviews

## 9 January 2027, of commit 1b24754

I drove the built page in Chromium, and read its downloads. I tried odd addresses, times, quotes and dates, one inventory inside another, edits after choices, double clicks, two tabs, large inventories, and README.md's limits, apart from the embeds that paste back differently and a choice that meets another. I also checked 812 merges of 116 random pairs of crawls against a model of my own, through choices, verdicts, dates, the switch, undo and reloads. None kept a late capture, lost an address or had a wrong mark of "mixed".

### Bugs, worst first

The settings are the defaults unless others are given.

1. **Adding a line to an inventory can silently drop every choice on the site.** A is

       http://club.org/a.html,2004-03-01,900,aa
       http://club.org/b.html,2004-03-01,900,b1
       http://img.club.org/1.gif,2004-03-01,90,g1

   and B is

       http://club.org/a.html,2006-03-01,950,spam
       http://img.club.org/2.gif,2004-03-01,90,g2
       http://img.club.org/3.gif,2004-03-01,90,g3

   Keep `aa` by hand at `/a.html`, and leave a hole at `/b.html`. Then add `http://img.club.org/4.gif,2004-03-01,90,g4` to B.
   - **Right:** `aa` is kept and `b.html` is a hole. Both copies are still listed where they were, and README.md says that a choice lapses when its copy leaves its inventory.
   - **Seen:** the heading changes to `img.club.org`, and the download has `spam` and `b1`. There's no doubt, and no word of choices set aside. Giving `club.org` as the home doesn't bring them back.

2. **A time of day in its own column can be read as midnight, and a mixed page goes unmarked.** The limit is 1 hour, B is `/a.pdf,2004-03-01,9,cc`, and A is

       address,date,time,size,fingerprint,embeds
       /a.html,2004-03-01,083000,900,aa,b.gif
       /b.gif,2004-03-01,213000,90,bb,

   - **Right:** `/a.html` is mixed, as it is with `08:30` and `21:30`, or else the lines are reported as unreadable. Its pieces are 13 hours apart, and README.md allows the two columns.
   - **Seen:** both are downloaded as `2004-03-01T00:00:00Z`, with no mark and no warning. So are `08.30` and `21.30`. So are `500` and `93000` beside the date `20040301`, which is how a spreadsheet saves `000500` and `093000`.

3. **A large site with a shared stylesheet takes over a minute for each decision.** A is dated 2004-03-01 and B 2005-06-01. Each has its own version of `/s.css`, which embeds `i0.gif` to `i29.gif`, and has those 30 pictures. Each also has its own versions of `/p0.html` to `/p23999.html`, which embed `s.css`. But A lacks the pages whose number divides by 5, and B those that leave 1. That's 19,231 lines a side.
   - **Right:** a second or two, as README.md says for 24,000 lines. With no pages missing, changing the limit takes 1.4 s.
   - **Seen:** the page freezes for 70 s on loading, and for 87 s on changing the limit to 31 days. With 12,000 pages the change takes 12 s, and with 6,000 it takes 2 s. With 6,000 pages and 200 pictures, which is 5,001 lines a side, it takes 20 s, where README.md says a quarter of a second.

4. **A CDX line that's added under a row of headings is neither kept nor a hole.** B is `http://club.org/a.html,2004-03-01,900,aa`, and A is

       address,time,size,fingerprint,embeds
       http://club.org/a.html,2004-03-01,900,aa,
       org,club)/b.html 20040302120000 http://club.org/b.html text/html 200 BB 900

   - **Right:** `b.html` is kept, as it is without the headings, or is a hole. SPEC.md asks that of every address, and README.md of a line that can't be read.
   - **Seen:** line 3 is reported as unreadable, but the summary has "0 of 1 address" as holes, and `b.html` is in neither download. It's the same with a ` CDX N b a m s k S` line before it.

5. **The page's own download is misread when it's joined to the end of another inventory.** Merge `/z.pdf,2004-03-01,9,z`, as B, with

       address,time,size,fingerprint,marks,embeds
       /a.html,2009-03-01,900,pk,suspect,

   and download merged.csv. Now A is the line `/b.gif,2004-03-01,90,b` followed by that file, byte for byte as `cat` would join them, and B is `/a.html,2004-03-01,900,aa`.
   - **Right:** `aa` is kept and there are no holes, as when the file's byte-order mark is removed. A line that's marked "suspect" never displaces a good copy.
   - **Seen:** the file's row of headings is reported as unreadable. `pk` is kept, with no doubt and no mark of "suspect", and `/suspect`, `/A`, `/B`, `/1` and `/2` are holes.

6. **A picture named `www.gif` in a listing of a folder is taken for a host.** A has `www.gif,2001-03-01,9,g`, and B has `/a.html,2004-03-02,900,bb,www.gif`.
   - **Right:** it's kept at `/www.gif`, as `logo.gif` is kept at `/logo.gif`.
   - **Seen:** it's downloaded as `http://gif/`, and counted as a page.

### For the owner to decide

I saw each of these. README.md allows them, but each could hurt a volunteer.

**A real file is lost or passed over.**
- A folder's listing of `Track #1.mp3` and `Track #2.mp3` gives one address, `/Track%20`, since the rest is taken for a fragment. One file is kept, and the other is in neither download, with no doubt raised.
- An address has a real copy of 900 bytes, a later empty one, and spam of 40,000 bytes. After the spam is marked as an error page, the real copy is still a suspect for being so much smaller, and the empty one is proposed. There's a doubt.
- The title "Пежо 404" makes an error page, and so a hole with no doubt. "Peugeot 404" only makes a suspect.
- A hole that was left at a folder listing's `a.html` takes the other crawl's `/ann/a.html` with it once the home is given.

**An error page is kept.**
- Under the heading `http_code`, or another that the page doesn't know, a 404 counts as a success and displaces a good copy. Nothing says that a column was ignored.
- The same happens, with odd holes as the only sign, to a 404 under a second row of headings behind `#`, and to the unquoted title `Sorry, page not found` before a column of embeds.
- A parking page that's captured once before the date, and at three addresses after it, displaces the real page with no mark or doubt.
- A parking page that's recognized at two other addresses is still proposed at `/`, if it's later and the real front page is also at `/home.html`. It's marked as a suspect, and there's a doubt.
- A hole that was left where both crawls have a copy lapses without notice if A's line is removed, and B's rejected copy is kept.

**A mixed page goes unmarked, or a hole is hidden.**
- A line that's cut short after its fingerprint, under a heading of `embeds`, is taken to embed nothing. Its page is neither mixed nor unchecked.
- A page isn't marked if its pieces are named only on an identical copy's unreadable line, or if it's a CDX line at `/a.do`.
- A page is "incomplete", but not "mixed", if its far-off piece is written as `"b.gif,counter"`, is on `bücher.example`, or is a mirror's `/logo.gif`.
- In a folder's listing, `logo.gif` at the top hides the missing `docs/logo.gif`.

**The list of holes is longer than it need be.**
- It has the new owner's late pages and their embeds, and two holes for one `../ad.gif` on a mirrored page.
- If the only capture of `my photo.jpg` is late, its page is said to need `/my` and `/photo.jpg`, and no page to need the real hole.
