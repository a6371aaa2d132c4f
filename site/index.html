<!doctype html>
<html lang="en">
<head>
  <meta charset="utf-8">
  <meta name="viewport" content="width=device-width, initial-scale=1">
  <title>Game Night Format Picker</title>
  <meta name="description" content="Plan a tournament for your players, screens and time, and see who would wait longest or go home early.">
  %SCRIPTS%
  %STYLES%
</head>
<body></body>
</html>
