<!doctype html>
<html lang="en">
<head>
  <meta charset="utf-8">
  <meta name="viewport" content="width=device-width, initial-scale=1">
  <title>The Shadow That Lies</title>
  <meta name="description" content="Find the one long shadow that disagrees with the sun.">
  %SCRIPTS%
  %STYLES%
</head>
<body></body>
</html>
