# A member's copy of the site, made over two evenings in March 2004.
address,time,size,fingerprint,embeds
http://www.skerry.example/,2004-03-02 19:04,8214,5c1e90a7,style.css img/banner.jpg img/lamp.gif
http://www.skerry.example/style.css,2004-03-02 19:04,2310,b7720d4e,img/waves.gif
http://www.skerry.example/img/banner.jpg,2004-03-02 19:05,48120,e04a6b19,
http://www.skerry.example/img/lamp.gif,2004-03-02 19:05,3302,71d3c8f2,
http://www.skerry.example/img/waves.gif,2004-03-02 19:05,912,0af95e63,
http://www.skerry.example/history.html,2004-03-02 19:09,21408,93be27d0,style.css img/tower-1894.jpg img/plans.gif
http://www.skerry.example/img/tower-1894.jpg,2004-03-02 19:09,1187,d41f0c55,
http://www.skerry.example/img/plans.gif,2004-03-02 19:10,66034,2c68f1ab,
http://www.skerry.example/keepers/,2004-03-03 20:31,6120,48a0d9c6,../style.css macrae.jpg
http://www.skerry.example/keepers/macrae.html,2004-03-03 20:32,14877,f6035b82,../style.css macrae.jpg
http://www.skerry.example/keepers/macrae.jpg,2004-03-03 20:32,8192,ac54e7d1,
http://www.skerry.example/keepers/logbook.html,2004-03-03 20:34,1187,d41f0c55,
http://www.skerry.example/wrecks.html,2004-03-03 20:40,17352,6e8b14f9,style.css img/wreck-chart.gif
http://www.skerry.example/img/wreck-chart.gif,2004-03-03 20:40,1187,d41f0c55,
http://www.skerry.example/visit.html,2004-03-03 20:44,5230,1b97a3e8,style.css tides.js
http://www.skerry.example/tides.js,2004-03-03 20:44,4096,c2d6407f,
http://www.skerry.example/img/ferry-map.gif,2004-03-03 20:45,30551,85f2bc30,
http://www.skerry.example/news.html,2004-03-03 20:50,9044,3fa1685d,style.css img/banner.jpg
http://www.skerry.example/shop.html,2004-03-03 20:52,4410,9d0c72b4,style.css img/tea-towel.jpg
http://www.skerry.example/img/tea-towel.jpg,2004-03-03 20:52,22907,57e3af06,
http://www.skerry.example/guestbook.html,2004-03-03 20:55,1187,d41f0c55,
http://www.skerry.example/foghorn.wav,2004-03-03 21:02,812044,ea7b3918,
