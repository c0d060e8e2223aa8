<!doctype html>
<html lang="en">
<head>
  <meta charset="utf-8">
  <meta name="viewport" content="width=device-width, initial-scale=1">
  <title>Mock Exam With Pacing</title>
  <meta name="description" content="A timed practice test that shows which marks you lost to not knowing, rushing and second-guessing.">
  %SCRIPTS%
  %STYLES%
</head>
<body></body>
</html>
