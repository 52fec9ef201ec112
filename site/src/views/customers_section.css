select { width: 14rem; max-width: 100% }
