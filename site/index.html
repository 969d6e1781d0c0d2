<!doctype html>
<html lang="en">
<head>
  <meta charset="utf-8">
  <meta name="viewport" content="width=device-width, initial-scale=1">
  <meta name="description" content="Sink from the sunlit surface to a trench floor, and chart who lives where at each hour.">
  <title>Down the Water Column</title>
  %SCRIPTS%
  %STYLES%
</head>
<body></body>
</html>
