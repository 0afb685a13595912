<!doctype html>
<html lang="en">
<head>
  <meta charset="utf-8">
  <meta name="viewport" content="width=device-width, initial-scale=1">
  <title>Paint Shelf</title>
  <meta name="description" content="A shelf-count diary that learns how fast paint and canvas are used, and drafts the order for the next truck.">
  %SCRIPTS%
  %STYLES%
</head>
<body></body>
</html>
