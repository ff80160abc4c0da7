<!doctype html>
<html lang="en">
<head>
  <meta charset="utf-8">
  <meta name="viewport" content="width=device-width, initial-scale=1">
  <title>Find the Eye of It</title>
  <meta name="description" content="Watch scraps blow across a bare yard, and pin the invisible whirlwinds.">
  <meta name="theme-color" content="#1d1612">
  <link rel="icon" href="/icon.svg">
  %SCRIPTS%
  %STYLES%
</head>
<body></body>
</html>
