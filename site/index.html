<!doctype html>
<html lang="en">
<head>
  <meta charset="utf-8">
  <meta name="viewport" content="width=device-width, initial-scale=1">
  <meta name="description" content="Patch two incomplete captures of a vanished website into one.">
  <title>Two Crawls, One Site</title>
  %SCRIPTS%
  %STYLES%
</head>
<body></body>
</html>
