<!doctype html>
<html lang="en">
<head>
  <meta charset="utf-8">
  <meta name="viewport" content="width=device-width, initial-scale=1">
  <title>Cells in Series and Parallel</title>
  <meta name="description" content="See how uneven cells share current in a battery pack, which one ends the discharge, and what to swap.">
  <link rel="icon" href="/icon.svg">
  %SCRIPTS%
  %STYLES%
</head>
<body></body>
</html>
