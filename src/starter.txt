# character | reading | meaning | immediate parts
#
# Common simplified characters. The parts describe the printed shape, and not the history.
# The palette calls a part by its meaning, up to the first semicolon.

# Basic parts. A few have another in plain sight, and their leftover strokes aren't listed.
木 | mù | tree; wood |
口 | kǒu | mouth |
人 | rén | person |
水 | shuǐ | water |
火 | huǒ | fire |
日 | rì | sun; day |
月 | yuè | moon; month |
女 | nǚ | woman |
子 | zǐ | child |
心 | xīn | heart |
手 | shǒu | hand |
目 | mù | eye |
耳 | ěr | ear |
田 | tián | field |
土 | tǔ | earth; soil |
山 | shān | mountain |
雨 | yǔ | rain |
米 | mǐ | rice |
禾 | hé | grain | 木
竹 | zhú | bamboo |
食 | shí | food; to eat |
鱼 | yú | fish | 田 一
羊 | yáng | sheep |
马 | mǎ | horse |
鸟 | niǎo | bird |
虫 | chóng | insect; worm |
犬 | quǎn | dog | 大
豕 | shǐ | pig |
门 | mén | door; gate |
刀 | dāo | knife |
弓 | gōng | bow |
皿 | mǐn | dish; vessel |
酉 | yǒu | wine jar; tenth earthly branch |
力 | lì | strength |
大 | dà | big |
小 | xiǎo | small |
一 | yī | one |
八 | bā | eight |
卜 | bǔ | foretell |
十 | shí | ten |
千 | qiān | thousand | 十
又 | yòu | again |
寸 | cùn | inch |
丁 | dīng | cube; fourth heavenly stem |
士 | shì | scholar |
夕 | xī | evening |
欠 | qiàn | owe; to lack | 人
甘 | gān | sweet |
甲 | jiǎ | armor; first heavenly stem |
下 | xià | below | 一 卜
少 | shǎo | few | 小
也 | yě | also |
乃 | nǎi | thus |
乞 | qǐ | beg |
反 | fǎn | opposite | 又
包 | bāo | wrap; bun |
交 | jiāo | cross; to hand over |
考 | kǎo | test; to examine |
生 | shēng | life; raw |
艹 | cǎo | grass; the top of many plants' names |
宀 | mián | roof |
囗 | wéi | enclosure |
爫 | zhǎo | claw |

# A squeezed form has its full form as its only part, so that picking either one finds it.
亻 | rén | person, left | 人
氵 | shuǐ | water, left | 水
扌 | shǒu | hand, left | 手
饣 | shí | food, left | 食
灬 | huǒ | fire, below | 火
⺮ | zhú | bamboo, top | 竹

# Trees
林 | lín | woods | 木 木
森 | sēn | forest | 木 林
杏 | xìng | apricot | 木 口
呆 | dāi | dull; to stay | 口 木
困 | kùn | sleepy; trapped | 囗 木
休 | xiū | rest | 亻 木
本 | běn | root; origin | 木 一
体 | tǐ | body | 亻 本
李 | lǐ | plum | 木 子
果 | guǒ | fruit | 田 木
村 | cūn | village | 木 寸
对 | duì | correct; pair | 又 寸
树 | shù | tree; to set up | 木 对
相 | xiāng | mutual | 木 目
想 | xiǎng | think; to want | 相 心
箱 | xiāng | box | ⺮ 相
霜 | shuāng | frost | 雨 相
枯 | kū | withered | 木 古
椅 | yǐ | chair | 木 奇
架 | jià | rack; frame | 加 木
采 | cǎi | pick; to gather | 爫 木

# Mouths
品 | pǐn | goods; to taste | 口 口 口
回 | huí | return | 囗 口
哭 | kū | cry | 口 口 犬
器 | qì | utensil; device | 口 口 犬 口 口
古 | gǔ | ancient | 十 口
叶 | yè | leaf | 口 十
吉 | jí | lucky | 士 口
舌 | shé | tongue | 千 口
占 | zhàn | occupy | 卜 口
名 | míng | name | 夕 口
加 | jiā | add | 力 口
和 | hé | and; harmony | 禾 口
问 | wèn | ask | 门 口
吗 | ma | question word | 口 马
唱 | chàng | sing | 口 昌
可 | kě | can; may | 丁 口
奇 | qí | strange | 大 可
哥 | gē | big brother | 可 可
歌 | gē | song | 哥 欠
胡 | hú | reckless; as in 胡椒, pepper | 古 月

# On the menu
吃 | chī | eat | 口 乞
饭 | fàn | cooked rice; meal | 饣 反
饺 | jiǎo | dumpling | 饣 交
饱 | bǎo | full from eating | 饣 包
菜 | cài | vegetable; dish | 艹 采
茄 | qié | eggplant | 艹 加
桔 | jú | tangerine | 木 吉
咖 | kā | coffee, in 咖啡 | 口 加
酒 | jiǔ | wine; alcohol | 氵 酉
汁 | zhī | juice | 氵 十
奶 | nǎi | milk | 女 乃
鸡 | jī | chicken | 又 鸟
鸭 | yā | duck | 甲 鸟
虾 | xiā | shrimp | 虫 下
粥 | zhōu | porridge | 弓 米 弓
粉 | fěn | powder; rice noodles | 米 分
糊 | hú | paste | 米 胡
炒 | chǎo | stir-fry | 火 少
烤 | kǎo | roast | 火 考
点 | diǎn | dot; to order food | 占 灬
鲜 | xiān | fresh | 鱼 羊
香 | xiāng | fragrant | 禾 日
甜 | tián | sweet | 舌 甘
苦 | kǔ | bitter | 艹 古
淡 | dàn | bland; light | 氵 炎
盆 | pén | basin | 分 皿

# Everyday
从 | cóng | from; to follow | 人 人
众 | zhòng | crowd | 人 从
坐 | zuò | sit | 从 土
他 | tā | he | 亻 也
她 | tā | she | 女 也
们 | men | plural ending | 亻 门
好 | hǎo | good | 女 子
妈 | mā | mother | 女 马
男 | nán | man | 田 力
安 | ān | peace | 宀 女
字 | zì | written character | 宀 子
家 | jiā | home; family | 宀 豕
明 | míng | bright | 日 月
朋 | péng | friend | 月 月
昌 | chāng | thriving | 日 日
晶 | jīng | crystal | 日 日 日
早 | zǎo | early; morning | 日 十
草 | cǎo | grass | 艹 早
星 | xīng | star | 日 生
时 | shí | time | 日 寸
间 | jiān | between; room | 门 日
闻 | wén | smell; to hear | 门 耳
天 | tiān | sky; day | 一 大
尖 | jiān | pointed | 小 大
分 | fēn | divide; minute | 八 刀
多 | duō | many | 夕 夕
双 | shuāng | pair | 又 又
思 | sī | think | 田 心
苗 | miáo | sprout | 艹 田
打 | dǎ | hit | 扌 丁
炎 | yán | flame | 火 火
秋 | qiū | autumn | 禾 火
仙 | xiān | immortal | 亻 山
河 | hé | river | 氵 可
湖 | hú | lake | 氵 胡
洋 | yáng | ocean | 氵 羊
