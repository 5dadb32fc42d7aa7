<!doctype html>
<html lang="en">
<head>
  <meta charset="utf-8">
  <meta name="viewport" content="width=device-width, initial-scale=1">
  <meta name="description" content="Run a campus heating plant whose hot water takes two hours to reach the farthest dormitory.">
  <title>Heat Sent Hours Ahead</title>
  %SCRIPTS%
  %STYLES%
</head>
<body></body>
</html>
