<!doctype html>
<html lang="en">
<head>
  <meta charset="utf-8">
  <meta name="viewport" content="width=device-width, initial-scale=1">
  <title>A Hoop for a House</title>
  <meta name="description" content="Trade your way up from a child's hoop, while everything that you give away keeps passing from hand to hand behind you.">
  <link rel="icon" href="/hoop.svg">
  %SCRIPTS%
  %STYLES%
</head>
<body></body>
</html>
