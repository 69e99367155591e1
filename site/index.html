<!doctype html>
<html lang="en">
<head>
  <meta charset="utf-8">
  <meta name="viewport" content="width=device-width, initial-scale=1">
  <title>The Twirling Skirt</title>
  <meta name="description" content="Spin a dress form, and see how a skirt’s cut decides whether it floats, ripples or wraps.">
  <meta name="theme-color" content="#17111c">
  %SCRIPTS%
  %STYLES%
</head>
<body></body>
</html>
