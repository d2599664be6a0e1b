<!doctype html>
<html lang="en">
<head>
  <meta charset="utf-8">
  <meta name="viewport" content="width=device-width, initial-scale=1">
  <title>Two Cuts of One Drama</title>
  <meta name="description" content="Match two editions of a series by the rhythm of their shots, translate timestamps, and see what was cut or moved.">
  %SCRIPTS%
  %STYLES%
</head>
<body></body>
</html>
