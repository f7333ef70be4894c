<!doctype html>
<html lang="en">
<head>
  <meta charset="utf-8">
  <meta name="viewport" content="width=device-width, initial-scale=1">
  <meta name="description" content="Paint storm clouds and rain with a brush of 240 hairs that splay, clump and run out of ink.">
  <meta name="theme-color" content="#1f2226">
  <title>The Brush That Runs Dry</title>
  %SCRIPTS%
  %STYLES%
</head>
<body></body>
</html>
