<!doctype html>
<html lang="en">
<head>
  <meta charset="utf-8">
  <meta name="viewport" content="width=device-width, initial-scale=1">
  <meta name="description" content="Turns uneven season statistics into a sports game's ratings, and explains each one.">
  <title>Ratings Desk</title>
  %SCRIPTS%
  %STYLES%
</head>
<body></body>
</html>
