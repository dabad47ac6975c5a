<!doctype html>
<html lang="en">
<head>
  <meta charset="utf-8">
  <meta name="viewport" content="width=device-width, initial-scale=1">
  <title>Build Your Own Bicycle</title>
  <meta name="description" content="Choose a bicycle part by part, see it drawn to scale, and get the swaps that make everything fit.">
  %SCRIPTS%
  %STYLES%
</head>
<body></body>
</html>
