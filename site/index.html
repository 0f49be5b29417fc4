<!doctype html>
<html lang="en">
<head>
  <meta charset="utf-8">
  <meta name="viewport" content="width=device-width, initial-scale=1">
  <title>One Picture, Many Frames</title>
  <meta name="description" content="A framing calculator: unsqueeze, crop and scale each shot of a scene to several deliveries, to the pixel.">
  %SCRIPTS%
  %STYLES%
</head>
<body></body>
</html>
