<!doctype html>
<html lang="en">
<head>
  <meta charset="utf-8">
  <meta name="viewport" content="width=device-width, initial-scale=1">
  <title>Must Should Could Board</title>
  <meta name="description" content="Rank a concert hall’s features, and see what each cut really saves when they share groundwork.">
  %SCRIPTS%
  %STYLES%
</head>
<body></body>
</html>
