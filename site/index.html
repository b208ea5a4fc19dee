<!doctype html>
<html lang="en">
<head>
  <meta charset="utf-8">
  <meta name="viewport" content="width=device-width, initial-scale=1">
  <title>Too Many Cats, One Box</title>
  <meta name="description" content="Five cats have poured themselves into one box. Work out which has each square, from how much they touch.">
  <meta name="theme-color" content="#1c4b4b">
  <link rel="icon" href="icon.svg">
  %SCRIPTS%
  %STYLES%
</head>
<body></body>
</html>
