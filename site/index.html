<!doctype html>
<html lang="en">
<head>
  <meta charset="utf-8">
  <meta name="viewport" content="width=device-width, initial-scale=1">
  <title>Tap Lessons for a Centipede</title>
  <meta name="description" content="Fling a plasticine centipede, and she dances her crash back to you.">
  <link rel="icon" href="/shoe.svg">
  %SCRIPTS%
  %STYLES%
</head>
<body></body>
</html>
