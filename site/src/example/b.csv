# A library's crawler, which came by now and then from 2004 to 2007.
url,timestamp,bytes,digest,status,title,embeds
https://skerry.example/history.html,20040324031107,21408,93BE27D0,200,A history of the light,/style.css /img/tower-1894.jpg /img/plans.gif
https://skerry.example/img/tower-1894.jpg,20040324031112,91466,7A29D5C3,200,,
https://skerry.example/keepers/macrae.jpg,20040324031140,57210,04C8E6BA,200,,
https://skerry.example/keepers/logbook.html,20040324031152,30215,BF1570E4,200,The keeper's log,/style.css log-1903.jpg log-1911.jpg
https://skerry.example/keepers/log-1903.jpg,20040324031158,120388,62DA8F07,200,,
https://skerry.example/visit.html,20040324031230,5388,D87E2941,200,Visiting the light,/style.css /tides.js
https://skerry.example/tides.js,20040324031231,4096,C2D6407F,200,,
https://skerry.example/links.html,20040324031244,1630,39F4B0AD,200,Links (under construction),
https://skerry.example/ferry.html,20040510024410,3877,A61C5D92,200,Ferry times,/img/ferry-map.gif
https://skerry.example/,20050917044001,11902,F03B87C5,200,Skerry Point Lighthouse Society,/style.css /img/banner.jpg http://hits.example/count.gif
https://skerry.example/style.css,20050917044002,3974,8E45A1F0,200,,
https://skerry.example/img/banner.jpg,20050917044003,61733,4D90E32B,200,,
https://skerry.example/img/lamp.gif,20050917044004,3302,71D3C8F2,200,,
https://skerry.example/news.html,20050917044020,15260,C9A7164E,200,News,/style.css /img/banner.jpg
https://skerry.example/lens.html,20050917044031,7741,15B8FD6A,200,The great lens,/img/lamp.gif
https://skerry.example/gallery/,20050917044050,5019,E2630C9F,200,Gallery,/style.css storm.jpg puffins.jpg
https://skerry.example/gallery/storm.jpg,20050917044053,143920,7BC14A58,200,,
https://skerry.example/gallery/puffins.jpg,20050917044055,98311,50FE9B27,200,,
https://skerry.example/img/wreck-chart.gif,20050917044102,40876,AB3D62E1,200,,
https://skerry.example/img/plans.gif,20050917044104,312,66C0F7D9,404,404 Not Found,
https://skerry.example/newsletter.pdf,unknown,240118,2E79C4B3,200,,
https://skerry.example/,20070211150912,26450,9F8E03AC,200,This domain is for sale,
https://skerry.example/shop.html,20070211150915,26450,9F8E03AC,200,This domain is for sale,
https://skerry.example/guestbook.html,20070211150918,26450,9F8E03AC,200,This domain is for sale,
