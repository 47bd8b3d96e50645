<!doctype html>
<html lang="en">
<head>
  <meta charset="utf-8">
  <meta name="viewport" content="width=device-width, initial-scale=1">
  <title>Cold Corner Finder</title>
  <meta name="description" content="Paint a slice through a wall, and see where heat escapes and where damp will form.">
  %SCRIPTS%
  %STYLES%
</head>
<body></body>
</html>
