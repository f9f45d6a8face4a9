<!doctype html>
<html lang="en">
<head>
  <meta charset="utf-8">
  <meta name="viewport" content="width=device-width, initial-scale=1">
  <title>The Block of Dice</title>
  <meta name="description" content="Roll odd dice into a solid block, where touching faces agree and each wall shows its total.">
  <meta name="theme-color" content="#0f2d2f">
  <link rel="icon" href="/icon.svg">
  %SCRIPTS%
  %STYLES%
</head>
<body></body>
</html>
