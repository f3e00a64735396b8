<!doctype html>
<html lang="en">
<head>
  <meta charset="utf-8">
  <meta name="viewport" content="width=device-width, initial-scale=1">
  <title>Who Owns How Much</title>
  <meta name="description" content="Follow shares through subsidiaries and mutual holdings, and see where profit and control part ways.">
  <link rel="icon" href="/seal.svg">
  %SCRIPTS%
  %STYLES%
</head>
<body></body>
</html>
