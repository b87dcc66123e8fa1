<!doctype html>
<html lang="en">
<head>
  <meta charset="utf-8">
  <meta name="viewport" content="width=device-width, initial-scale=1">
  <title>Eagle Near, Lion Far</title>
  <meta name="description" content="Pictures with one animal in their fine lines and another in their blur. Find the size where your reading flips.">
  <link rel="icon" href="icon.svg">
  %SCRIPTS%
  %STYLES%
</head>
<body></body>
</html>
