<!doctype html>
<html lang="en">
<head>
  <meta charset="utf-8">
  <meta name="viewport" content="width=device-width, initial-scale=1">
  <title>Pendulums Finish Your Scribble</title>
  <meta name="description" content="Swirl a few loops and let go, and swinging pendulums carry your line on into a fine, fading web.">
  <link rel="icon" href="/icon.svg">
  %SCRIPTS%
  %STYLES%
</head>
<body></body>
</html>
