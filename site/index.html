<!doctype html>
<html lang="en">
<head>
  <meta charset="utf-8">
  <meta name="viewport" content="width=device-width, initial-scale=1">
  <title>Returns Still to Come</title>
  <meta name="description" content="Sketch a mattress company's sales, and see how a hundred-night trial makes returns look low during growth and alarming afterward.">
  %SCRIPTS%
  %STYLES%
</head>
<body></body>
</html>
