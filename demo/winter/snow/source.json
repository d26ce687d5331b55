{"index_ms": 50, "download_ms": 300}
