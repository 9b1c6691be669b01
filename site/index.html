<!doctype html>
<html lang="en">
<head>
  <meta charset="utf-8">
  <meta name="viewport" content="width=device-width, initial-scale=1">
  <title>Needles on a Hidden Thread</title>
  <meta name="description" content="Scatter needles over a covered tangle, and estimate its length, grain and densest knot from how many of them cross it.">
  <meta name="theme-color" content="#1b1410">
  <link rel="icon" href="/icon.svg">
  %SCRIPTS%
  %STYLES%
</head>
<body></body>
</html>
