service checkout {
  work 5ms
  call stock | timeout 100ms | retry 2
}

service stock { work 20ms }

scenario slow_stock {
  request checkout | timeout 250ms | retry 1
  slow stock by 500ms until 300ms
}
