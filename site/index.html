<!doctype html>
<html lang="en">
<head>
  <meta charset="utf-8">
  <meta name="viewport" content="width=device-width, initial-scale=1">
  <title>The Warmest Seat</title>
  <meta name="description" content="Paddle a young snow monkey around a hot spring, and lure her elders out of the best seat.">
  <meta name="theme-color" content="#10152a">
  <link rel="icon" href="/icon.svg">
  %SCRIPTS%
  %STYLES%
</head>
<body></body>
</html>
