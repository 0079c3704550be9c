<!doctype html>
<html lang="en">
<head>
  <meta charset="utf-8">
  <meta name="viewport" content="width=device-width, initial-scale=1">
  <title>Weights on a Hidden Chain</title>
  <meta name="description" content="Read a curtained chain at a few points, work out where its weights hang, and turn it into a stone arch.">
  %SCRIPTS%
  %STYLES%
</head>
<body></body>
</html>
