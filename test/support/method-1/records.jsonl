{"id": "0664863d6c510022bd509ed7efc7978b", "stage": "closed", "plan": {"title": "closed", "deadline": "2027-01-08T03:06:21.168268Z", "nearby_meters": 1000, "schedules": 200, "limits": {"size_gap": 10.0, "poverty_gap": 5.0, "phone_gap": 5.0}, "counties": [{"code": "siaya", "capacities": [4, 4]}]}, "coordinator_commitment": "c3eefb58d7c42440a9d4abec51d629544d635a6d936ff3c4d3fca96d611b3cf3", "service_commitment": "685d3b8abada8cd95f4e57e3be89b319b45873ca29e85f2a8a3be8e0b5b5f1ad", "revealed": {"service_secret": "[REDACTED]", "coordinator_secret": "closed", "seed": "[REDACTED]"}, "villages": {"siaya": [{"code": "a1", "seal": "dd3d0e1f6c316f0518050d2cc6d145b687625c75b0e0639436d10401da5bbd47", "profile": {"name": "a1", "latitude": 0.0, "longitude": 34.0, "households": 100, "poor_households": 30, "phone_households": 70}, "salt": "7468415bd072f127e206945e959fe81c1fdd5e32f98110c593e7d32528b979cd"}, {"code": "a2", "seal": "156cf82042dcf792aa307d5076f4cbeee48d6cd6e200b404803405fdb85ca55d", "profile": {"name": "a2", "latitude": 0.0, "longitude": 34.0, "households": 100, "poor_households": 30, "phone_households": 70}, "salt": "de9722a8216d2e69984e792424581899803404727119b49023ebe31e0869eb1d"}, {"code": "a3", "seal": "8d051d2c5c49f5092615189ce06c79c8a8486828da5d61f6831209fcb89618ec", "profile": {"name": "a3", "latitude": 0.0, "longitude": 34.0, "households": 100, "poor_households": 30, "phone_households": 70}, "salt": "5edd890b85906d76b684e52aa89d640be5aa752e9466f2d764a9643c40784355"}, {"code": "b1", "seal": "7f871385a9e7ba0dd769e287cb0831a7d7861867f4c5a757666dc3439a097200", "profile": {"name": "b1", "latitude": 0.0, "longitude": 34.1, "households": 100, "poor_households": 30, "phone_households": 70}, "salt": "c53793022e390d0e1d0586f54d11ede2f815e9e9cddd22939d349eaa7636235c"}, {"code": "b2", "seal": "885df6a8b25eea960a7a7b7770b2286e44e1db4e4af9b4b49e77b6f0a84df931", "profile": {"name": "b2", "latitude": 0.0, "longitude": 34.1, "households": 100, "poor_households": 30, "phone_households": 70}, "salt": "f428cbc111872ffbc164d3482515435c0a84f2b0e031bb5da15d5bf2865eae9e"}, {"code": "c1", "seal": "207b687c5c02cf19466654a870d9a77657b87d8ac40cdc1ffe77a83155c99824", "profile": {"name": "c1", "latitude": 0.0, "longitude": 34.2, "households": 100, "poor_households": 30, "phone_households": 70}, "salt": "f9cf77f4aff26febb9364311b2aeef8483a296449eddaa4e52c81110cdec8b05"}, {"code": "d1", "seal": "876e3d6c3dcad9401ca7dc76caa7e75f262b31ff63c3dc290e80a1847e550e4d", "profile": {"name": "d1", "latitude": 0.0, "longitude": 34.3, "households": 100, "poor_households": 30, "phone_households": 70}, "salt": "6bd1c53d496f38ab586db9dbc922c6d028ec2cb93c683d964d4673a51e549396"}, {"code": "e1", "seal": "5ffb09c245f2c775e46444544250b324701dacae7952e8d44fdd0aa3ca52ef71", "profile": {"name": "e1", "latitude": 0.0, "longitude": 34.4, "households": 100, "poor_households": 30, "phone_households": 70}, "salt": "fae89cb6696ffd3186b493ff3c2e9797dda25a5fa983e68b6caeb60c07927761"}]}, "draws": {"siaya": {"status": "drawn", "schedules_kept": 125, "chosen_schedule": 36, "waves": [{"wave": 1, "villages": 4, "households": 400, "poor_households": 120, "phone_households": 280}, {"wave": 2, "villages": 4, "households": 400, "poor_households": 120, "phone_households": 280}], "villages": [{"code": "a1", "group": "a1", "wave": 1, "times_first": 65, "chance_first": 0.52}, {"code": "a2", "group": "a1", "wave": 1, "times_first": 65, "chance_first": 0.52}, {"code": "a3", "group": "a1", "wave": 1, "times_first": 65, "chance_first": 0.52}, {"code": "b1", "group": "b1", "wave": 2, "times_first": 60, "chance_first": 0.48}, {"code": "b2", "group": "b1", "wave": 2, "times_first": 60, "chance_first": 0.48}, {"code": "c1", "group": "c1", "wave": 2, "times_first": 65, "chance_first": 0.52}, {"code": "d1", "group": "d1", "wave": 2, "times_first": 55, "chance_first": 0.44}, {"code": "e1", "group": "e1", "wave": 1, "times_first": 65, "chance_first": 0.52}]}}}
{"id": "0664863d6c6c585c4dc06b55ee2d78cf", "stage": "awaiting_secret", "plan": {"title": "locked", "deadline": "2027-01-08T03:06:21.175406Z", "nearby_meters": 1000, "schedules": 200, "limits": {"size_gap": 10.0, "poverty_gap": 5.0, "phone_gap": 5.0}, "counties": [{"code": "siaya", "capacities": [4, 4]}]}, "coordinator_commitment": "14493f5f5470ed48c3f103d917ec52ae9005fa3913128031d0fac2a49ac3cc41", "service_commitment": "2c0453718f0db22969588d4990b30c33abea08d341441657b2253015a3e852d4", "villages": {"siaya": [{"code": "a1", "seal": "716d22517b290f6308d08887029be88aa374b06c07769997e0ed856aa594939f"}, {"code": "a2", "seal": "80c07d22881d981a60f84f6c0712a41e69c1e5d9f67cc75f67da74e25bb68f66"}, {"code": "a3", "seal": "66e765cf485ef265678b3b852136923aee7236c9d79db7d41c7043337decaef0"}, {"code": "b1", "seal": "5127cd1c215da6d5c5414f5ed411aa7339e373a67127cf171cbd4b9c19d17854"}, {"code": "b2", "seal": "f94754f64ff3714a4b44f348e9769e7296db7437574d44948165d4d256ef859c"}, {"code": "c1", "seal": "6b4e9458485ed24f4238fd3a53f9a4a17a1d2a8c02a228e7de78b35838f6b3bb"}, {"code": "d1", "seal": "bfe7827c47b40a1001b97575336f626c30c93582c0721514557051bb9aa3b438"}, {"code": "e1", "seal": "24cb2c939e7d3cd28430ecfcc36f2b3a845e586ed21fc9e96f8bbbf75f0a2460"}]}, "draws": {"siaya": {"status": "pending"}}}
{"id": "0664863d6c7bf87cca5d904a974aaf89", "stage": "awaiting_secret", "plan": {"title": "empty secret", "deadline": "2027-01-08T03:06:21.179489Z", "nearby_meters": 1000, "schedules": 200, "limits": {"size_gap": 10.0, "poverty_gap": 5.0, "phone_gap": 5.0}, "counties": [{"code": "siaya", "capacities": [4, 4]}]}, "coordinator_commitment": "e3b0c44298fc1c149afbf4c8996fb92427ae41e4649b934ca495991b7852b855", "service_commitment": "043841e5534710b6961096c6fa4eb344b5dc3431c0e89820575b493fcac72663", "villages": {"siaya": [{"code": "a1", "seal": "3a6ec1bd1852d69431515d54e220882b4a74ec6420c124f301dcc6e3866145d4"}, {"code": "a2", "seal": "e018e5bd23c9c2018168d19c201204fd8e25412b94634ad8cd7422b585e3f18f"}, {"code": "a3", "seal": "5993515fc1f0df26dbf4ede0ca98eb502a1cce5ec46a1e01242a4d8eba172836"}, {"code": "b1", "seal": "9197ce2ef7666f0494761a32246a96d82b4164db785b6a130c437d1d52e9a001"}, {"code": "b2", "seal": "f566e3a110ab7bb954a626c75eb0476236ba2f13a38210b73962efa5bb3297bf"}, {"code": "c1", "seal": "8818773bbff8e8c1d6c0a1a8b1d477b1886e0f1bfaa3cecb0e4c636c229d9d25"}, {"code": "d1", "seal": "d33e3b4ada295e4e679caab5cb74dc44937850d4c29c44eb2783b331739c4e3a"}, {"code": "e1", "seal": "b822c5e53569dc97fc8c97a410ec5750e23256cd3942c705a2038ff6c377f2df"}]}, "draws": {"siaya": {"status": "pending"}}}
{"id": "0664863d6c8b988e05668dcf4cb1ace0", "stage": "open", "plan": {"title": "open", "deadline": "2027-01-08T03:06:34.183804Z", "nearby_meters": 1000, "schedules": 200, "limits": {"size_gap": 10.0, "poverty_gap": 5.0, "phone_gap": 5.0}, "counties": [{"code": "siaya", "capacities": [4, 4]}]}, "coordinator_commitment": "2348f998744212575d85959674f9607ab26f67708a917157472832386337c904", "service_commitment": "6e00f9141cb9da9c6e54a9882f2e90bb3429172ea0de9960b8a95b2afe0fa575", "villages": {"siaya": [{"code": "a1", "seal": "835e177eeefdfd20e5407074d1bc0d831400eb801826076aab966f88c17c3ec7"}, {"code": "a2", "seal": "ed3c785a5fd82eecf226e1c23e83126981b0f90e9dd35b03bb6941aed3d0925c"}, {"code": "a3", "seal": "103677631daf02d6197b4e3b0eedc433c221c9119708f115cfbcaf2e7690e8a4"}, {"code": "b1", "seal": "5fd63c2d0b350e62c8215dc315156356ee99acdbc0ff14bd3198ac0b5cc534f8"}, {"code": "b2", "seal": "5987341da7307b46bbb2d5996e98199704f61245c7d43a22fd97eb5de148aa15"}, {"code": "c1", "seal": "e97defe28474226bfa8875a93721d1bf10611d29aabe03feec6bf6bcda72f7b9"}, {"code": "d1", "seal": "4ed586be1a3bf6545ebddfa82d9aaadfab2bd2fa072ab146155e17801e5f0dd3"}, {"code": "e1", "seal": "36ff37ef2274a7ebce2b2976433d7b6e9fc882a50a53cdeea64ef1f3221f1d9a"}]}, "draws": {"siaya": {"status": "pending"}}}
