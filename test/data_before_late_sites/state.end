
1441837952 5529 5 2 5182
