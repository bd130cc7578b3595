<!doctype html>
<html lang="en">
<head>
  <meta charset="utf-8">
  <meta name="viewport" content="width=device-width, initial-scale=1">
  <title>Harder Than the Hill</title>
  <meta name="description" content="Roll a crystal down a mineral slope, carving anything softer and losing its corners to anything harder.">
  <link rel="icon" href="/icon.svg">
  %SCRIPTS%
  %STYLES%
</head>
<body></body>
</html>
