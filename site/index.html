<!doctype html>
<html lang="en">
<head>
  <meta charset="utf-8">
  <meta name="viewport" content="width=device-width, initial-scale=1">
  <meta name="description" content="Curl free kicks past a goalkeeper who can react only to what she sees.">
  <meta name="theme-color" content="#070d18">
  <link rel="icon" href="/icon.svg">
  <title>What the Keeper Saw</title>
  %SCRIPTS%
  %STYLES%
</head>
<body></body>
</html>
