<!doctype html>
<html lang="en">
<head>
  <meta charset="utf-8">
  <meta name="viewport" content="width=device-width, initial-scale=1">
  <title>Through the Square Melon</title>
  <meta name="description" content="Grow a watermelon in a mold, glide a knife through it, and follow a tunnel to the grub.">
  <link rel="icon" href="icon.svg">
  %SCRIPTS%
  %STYLES%
</head>
<body></body>
</html>
