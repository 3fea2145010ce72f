// What would be lost if the herd were replaced.
