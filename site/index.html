<!doctype html>
<html lang="en">
<head>
  <meta charset="utf-8">
  <meta name="viewport" content="width=device-width, initial-scale=1">
  <title>Sharp Sharp: a dance crew’s readiness board</title>
  <meta name="description" content="See which routines your crew can perform with the dancers you have, and what to rehearse next.">
  <link rel="icon" href="/hat.svg">
  %SCRIPTS%
  %STYLES%
</head>
<body></body>
</html>
