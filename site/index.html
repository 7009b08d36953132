<!doctype html>
<html lang="en">
<head>
  <meta charset="utf-8">
  <meta name="viewport" content="width=device-width, initial-scale=1">
  <title>Hedges and Blue Eyes</title>
  <meta name="description" content="Draw hedges so that perfectly logical islanders work out their own eye colors on the days you need.">
  <link rel="icon" href="icon.svg">
  %SCRIPTS%
  %STYLES%
</head>
<body></body>
</html>
