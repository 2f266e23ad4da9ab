<!doctype html>
<html lang="en">
<head>
  <meta charset="utf-8">
  <meta name="viewport" content="width=device-width, initial-scale=1">
  <meta name="description" content="Watch the clouds, read the pilot's plan, and point to where the balloon will land.">
  <meta name="theme-color" content="#0d1428">
  <link rel="icon" href="/icon.svg">
  <title>Where the Balloon Comes Down</title>
  %SCRIPTS%
  %STYLES%
</head>
<body></body>
</html>
