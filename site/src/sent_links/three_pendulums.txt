AgaaA0aBAQYCBAaiAeiEAZBOAIkI_Ahk7xP4BGTPFXJksw6SAWThBPgFZE7MCmQriglknwRxZOcFkw9k2QK_GWTaAr8ZZOgFkw9koARxZCyKCWRNzApk4gT4BWS0DpIBZNAVcmTwE_gEZIoI_AhkiQj8CGTvE_gEZM8VcmSzDpIBZOEE-AVkTswKZCuKCWSfBHFk5wWTD2TZAr8ZZNoCvxlk6AWTD2SgBHFkLIoJZE3MCmTiBPgFZLQOkgFk0BVyZPAT-ARkigj8CGSJCPwIZO8T-ARkzxVyZLMOkgFk4QT4BWROzApkK4oJZJ8EcWTnBZMPZNkCvxlk2gK_GWToBZMPZKAEcWQsiglkTcwKZOIE-AVktA6SAWTQFXJk8BP4BGSKCPwIZIkI_Ahk7xP4BGTPFXJksw6SAWThBPgFZE7MCmQriglknwRxZOcFkw9k2QK_GWTaAr8ZZOgFkw9koARxZCyKCWRNzApk4gT4BWS0DpIBZNAVcmTwE_gEZIoI_Ahk
