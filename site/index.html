<!doctype html>
<html lang="en">
<head>
  <meta charset="utf-8">
  <meta name="viewport" content="width=device-width, initial-scale=1">
  <title>Change Here for Mum</title>
  <meta name="description" content="An office grows around a man's daily call to his mother, drawn as a transit map.">
  %SCRIPTS%
  %STYLES%
</head>
<body></body>
</html>
