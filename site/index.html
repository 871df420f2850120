<!doctype html>
<html lang="en">
<head>
  <meta charset="utf-8">
  <meta name="viewport" content="width=device-width, initial-scale=1">
  <title>Servers With One Zone Down</title>
  <meta name="description" content="Count the machines a cluster needs after overhead, rolling updates and the loss of a zone, and see the capacity left stranded.">
  %SCRIPTS%
  %STYLES%
</head>
<body></body>
</html>
