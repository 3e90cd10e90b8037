<!doctype html>
<html lang="en">
<head>
  <meta charset="utf-8">
  <meta name="viewport" content="width=device-width, initial-scale=1">
  <title>Moving a centrifuge method</title>
  <meta name="description" content="Translate a spin from one rotor to another, see which grains settle, and balance the tubes.">
  %SCRIPTS%
  %STYLES%
</head>
<body></body>
</html>
