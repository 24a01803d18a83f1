<!doctype html>
<html lang="en">
<head>
  <meta charset="utf-8">
  <meta name="viewport" content="width=device-width, initial-scale=1">
  <title>Copies of Copies</title>
  <meta name="description" content="Fourteen robots, each built by a slightly better one. Rebuild their family tree from the flaws that they inherited.">
  <link rel="icon" href="/icon.svg">
  %SCRIPTS%
  %STYLES%
</head>
<body></body>
</html>
