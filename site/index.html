<!doctype html>
<html lang="en">
<head>
  <meta charset="utf-8">
  <meta name="viewport" content="width=device-width, initial-scale=1">
  <title>Walking on the Carol</title>
  <meta name="description" content="Steer a wren across the frozen breath of four singers, and hear the carol that the journey makes.">
  <meta name="theme-color" content="#070b22">
  <link rel="icon" href="icon.svg">
  %SCRIPTS%
  %STYLES%
</head>
<body></body>
</html>
