<!doctype html>
<html lang="en">
<head>
  <meta charset="utf-8">
  <meta name="viewport" content="width=device-width, initial-scale=1">
  <meta name="description" content="Cut a reunion slideshow to the beat, and see that every household is in it.">
  <title>Everyone in the Slideshow</title>
  %SCRIPTS%
  %STYLES%
</head>
<body></body>
</html>
