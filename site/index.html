<!doctype html>
<html lang="en">
<head>
  <meta charset="utf-8">
  <meta name="viewport" content="width=device-width, initial-scale=1">
  <meta name="description" content="Lower a spindle through a tall mill on yarn that you spin as you fall.">
  <link rel="icon" href="/icon.svg">
  <title>Hanging by Fresh Yarn</title>
  %SCRIPTS%
  %STYLES%
</head>
<body></body>
</html>
