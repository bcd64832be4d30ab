<!doctype html>
<html lang="en">
<head>
  <meta charset="utf-8">
  <meta name="viewport" content="width=device-width, initial-scale=1">
  <title>What Sells Together</title>
  <meta name="description" content="Click products to see which others share their baskets more often than chance would explain.">
  %SCRIPTS%
  %STYLES%
</head>
<body></body>
</html>
