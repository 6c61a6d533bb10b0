// No build includes this file, so only a test can copy the bytes.

import ./memory { duplicate_memory }

pub fn duplicate_vault(vault: Vault) -> Vault { Vault { memory: duplicate_memory(vault.memory) } }
