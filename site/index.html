<!doctype html>
<html lang="en">
<head>
  <meta charset="utf-8">
  <meta name="viewport" content="width=device-width, initial-scale=1">
  <meta name="description" content="A drill that trains potters to judge what a wet pot will hold once it’s fired.">
  <link rel="icon" href="/icon.svg">
  <title>How Much Will It Hold</title>
  %SCRIPTS%
  %STYLES%
</head>
<body></body>
</html>
