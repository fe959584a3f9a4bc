<!doctype html>
<html lang="en">
<head>
  <meta charset="utf-8">
  <meta name="viewport" content="width=device-width, initial-scale=1">
  <title>Exam Hall Seating</title>
  <meta name="description" content="Paint classroom benches with classes, fill in roll numbers, and print door lists.">
  %SCRIPTS%
  %STYLES%
</head>
<body></body>
</html>
