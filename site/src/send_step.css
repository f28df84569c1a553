[role=status]:empty { position: absolute }
