<!doctype html>
<html lang="en">
<head>
  <meta charset="utf-8">
  <meta name="viewport" content="width=device-width, initial-scale=1">
  <title>Cedar Thinning Sawtooth</title>
  <meta name="description" content="Drag the thinnings of a cedar stand, and see how crowding, trunk thickness and harvests change over the decades.">
  <link rel="icon" href="/icon.svg">
  %SCRIPTS%
  %STYLES%
</head>
<body></body>
</html>
