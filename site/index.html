<!doctype html>
<html lang="en">
<head>
  <meta charset="utf-8">
  <meta name="viewport" content="width=device-width, initial-scale=1">
  <meta name="theme-color" content="#ffd21f">
  <meta name="description" content="A one-handed tally of hearing time promised against sitting time left.">
  <link rel="icon" href="icon.svg">
  <title>Courtroom Minutes Tally</title>
  %SCRIPTS%
  %STYLES%
</head>
<body></body>
</html>
