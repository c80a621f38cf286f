<!doctype html>
<html lang="en">
<head>
  <meta charset="utf-8">
  <meta name="viewport" content="width=device-width, initial-scale=1">
  <title>Doors, Stairs and Smoke</title>
  <meta name="description" content="Direct a fire crew through an apartment house where every door or window you open changes where the smoke goes.">
  <meta name="theme-color" content="#11162b">
  <link rel="icon" href="/icon.svg">
  %SCRIPTS%
  %STYLES%
</head>
<body></body>
</html>
