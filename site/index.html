<!doctype html>
<html lang="en">
<head>
  <meta charset="utf-8">
  <meta name="viewport" content="width=device-width, initial-scale=1">
  <title>Needle on the Endless Quilt</title>
  <meta name="description" content="Spell words to drag a needle home across an endless neon quilt.">
  <meta name="theme-color" content="#07051a">
  <link rel="icon" href="/icon.svg">
  %SCRIPTS%
  %STYLES%
</head>
<body></body>
</html>
