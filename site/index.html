<!doctype html>
<html lang="en" class="dark">
<head>
  <meta charset="utf-8">
  <meta name="viewport" content="width=device-width, initial-scale=1">
  <meta name="description" content="Spit water at insects from below a surface that bends their images, and race the other fish to the splash.">
  <title>The Archerfish's Supper</title>
  %SCRIPTS%
  %STYLES%
</head>
<body></body>
</html>
