<!doctype html>
<html lang="en">
<head>
  <meta charset="utf-8">
  <meta name="viewport" content="width=device-width, initial-scale=1">
  <meta name="description" content="A travel calendar that counts days abroad against rolling and yearly limits.">
  <title>Days Abroad Counter</title>
  %SCRIPTS%
  %STYLES%
</head>
<body></body>
</html>
