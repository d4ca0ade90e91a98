<!doctype html>
<html lang="en">
<head>
  <meta charset="utf-8">
  <meta name="viewport" content="width=device-width, initial-scale=1">
  <title>Mind the Step</title>
  <meta name="description" content="Work an old hotel elevator by its lever, and stop it exactly level.">
  %SCRIPTS%
  %STYLES%
</head>
<body></body>
</html>
