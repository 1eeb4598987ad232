.moved { font-size: 12px; font-weight: 600 }
