<!doctype html>
<html lang="en">
<head>
  <meta charset="utf-8">
  <meta name="viewport" content="width=device-width, initial-scale=1">
  <title>Flue Smoke Test Sheet</title>
  <meta name="description" content="A timed form that walks a chimney sweep through a smoke test, room by room.">
  <meta name="theme-color" content="#24211f">
  %SCRIPTS%
  %STYLES%
</head>
<body></body>
</html>
