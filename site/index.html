<!doctype html>
<html lang="en">
<head>
  <meta charset="utf-8">
  <meta name="viewport" content="width=device-width, initial-scale=1">
  <meta name="description" content="Replay support tickets against your deadline rules, and see which minutes counted.">
  <title>Deadline Clock</title>
  %SCRIPTS%
  %STYLES%
</head>
<body></body>
</html>
