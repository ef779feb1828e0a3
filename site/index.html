<!doctype html>
<html lang="en">
<head>
  <meta charset="utf-8">
  <meta name="viewport" content="width=device-width, initial-scale=1">
  <title>Known Error Search</title>
  <meta name="description" content="Paste a stack trace, and find the write-up that already explains it.">
  %SCRIPTS%
  %STYLES%
</head>
<body></body>
</html>
